// A pane of glass in a status's color, with a mark so that color isn't the only sign.
import ../rules/tally { Status }

table mark_of(status: Status) -> Str {
  :cleaned      => "M11 12.5l4 4 8-9"
  :missed       => "M12.5 7.5l9 9m0-9l-9 9"
  :excused      => "M11 12h12"
  :extra        => "M17 6.5v11M11.5 12h11"
  :billed_extra => "M9 8v9M4.5 12.5h9M17.5 13l4 4 8-9"
  :unlisted     => "M0 0"
}

pub view Glass(status: Status, times_logged: Int = 0) {
  <g data-status={status.name}>
    <rect class="pane" width="34" height="24" rx="3"/>
    <path class="shine" d="M1 15L13 1h6L1 22z"/>
    <path class="mark" d={mark_of(status)}/>
  </g>
  if times_logged > 1 {
    <g class="repeat" data-status="twice">
      <rect class="ring" width="34" height="24" rx="3"/>
      <rect x="21" y="-5" width="20" height="14" rx="7"/>
      <text x="31" y="6">"×{times_logged}"</text>
    </g>
  }
}
