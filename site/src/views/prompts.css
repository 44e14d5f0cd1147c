.prompts {
  display: flex;
  flex: none;
  flex-wrap: wrap;
  align-items: center;
  gap: 6px 12px;
  min-height: 60px;
  padding: 8px 14px;
  outline: none;
  background: light-dark(#fff7e0, #332c1a);
}

.prompts.clear { background: light-dark(#e4faf5, #153330) }
p { flex: 1 1 14rem; min-width: 0; margin: 0; line-height: 1.35 }
span { display: block; max-height: 2lh; overflow: hidden; font-size: 0.85rem; overflow-wrap: anywhere }
.row { --gap: 4px }
