@import "stet/look";

@palette { color: #0b7a75; gray: warm }

:root {
  --radius: 10px;
  --font-heading: "Iowan Old Style", "Palatino Linotype", Georgia, serif;
  --font-pasted: ui-monospace, "SF Mono", Menlo, Consolas, "Liberation Mono", monospace;
  --sky: linear-gradient(light-dark(#9fd4f5, #141a3a), light-dark(#e3f3fb, #2c2f5c) 60%, light-dark(#ffeed6, #59406a));
  --return-visit: light-dark(#ffe9dc, #452a20);
  --highlight: light-dark(#fff0a8, #4d4212);
}

/* Wherever a status is drawn, it has a color for the glass and another for the mark on it. */
[data-status="cleaned"] { --glass: #4fd6c2; --mark: #07574f }
[data-status="missed"] { --glass: #e8413c; --mark: #fff }
[data-status="excused"] { --glass: #5d6f93; --mark: #fff }
[data-status="extra"] { --glass: #9459e8; --mark: #fff }
[data-status="billed_extra"] { --glass: #d3b3ff; --mark: #43148f }
[data-status="twice"] { --glass: #ffc533; --mark: #543a00 }
[data-status="unlisted"] { --glass: light-dark(#dde7ec, #2b3448); --mark: transparent }

.app {
  display: grid;
  grid-template-columns: minmax(0, 1fr);
  gap: 12px;
  max-width: 110rem;
  margin: 0 auto;
  padding: 12px 16px 48px;
  print-color-adjust: exact;
}
