// The picture of a home, which lights up the people whom one program counts.
import ../rules/household { Household }
import ../rules/membership
import ../rules/programs { Program }
import ./scene { Figure, Span, ground }
import ./words

pub view Picture(home: Household, program: Program) {
  live layout = scene.arrange(home)
  live counted = membership.members(program, home)

  <svg
    class="picture"
    data-program={program}
    viewBox="0 0 {@layout.width} {@layout.height}"
    role="img"
    aria-label="{program.title} counts {words.names(@counted)}"
  >
    <House walls={@layout.house}/>
    if @layout.outside is some(outside) {
      <text class="place" x={outside.middle()} y="44">"Elsewhere"</text>
    }
    for figure in @layout.figures key figure.person.id {
      <Someone figure={figure} is_counted={@counted.has(figure.person)}/>
    }
    for figure in @layout.figures key figure.person.id {
      supporter = @layout.supporter_of(figure) else continue
      <SupportArrow from={figure} to={supporter}/>
    }
    <Table top={@layout.table}/>
    for figure in @layout.figures key figure.person.id {
      if figure.person.is_at_table() {
        <path class="bowl" d="M{figure.x - 10} {ground - 29} h20 q-1 8 -10 8 t-10 -8"/>
      }
    }
    <path class="ground" d="M4 {ground} H{@layout.width - 4}"/>
  </svg>
}

view House(walls: Span) {
  <path class="chimney" d="M{walls.right - 62} 60 V22 h20 V60"/>
  <path
    class="walls"
    d="M{walls.left} {ground} V62 L{walls.middle()} 12 L{walls.right} 62 V{ground}"
  />
  <path class="roof" d="M{walls.left - 14} 66 L{walls.middle()} 10 L{walls.right + 14} 66"/>
}

view Table(top: Span) {
  <path
    class="table"
    d="M{top.left} {ground - 19} H{top.right} m-6 0 v17 M{top.left + 6} {ground - 19} v17"
  />
}

view Someone(figure: Figure, is_counted: Bool) {
  live half = if figure.person.age.is_adult { 18 } else { 15 }

  <g class="someone" class.counted={is_counted} transform="translate({figure.x} 0)">
    <rect
      class="halo"
      x={1 - figure.width / 2}
      y="100"
      width={figure.width - 2}
      height={figure.bottom() - 100}
      rx="14"
    />
    <circle class="body" cy={figure.top() + 12} r={@half - 5}/>
    <path
      class="body"
      d="M{-@half} {ground} V{figure.top() + 28 + @half} a{@half} {@half} 0 0 1 {2 * @half} 0 V{ground} Z"
    />
    <text>
      for at, line in figure.label key at {
        if at > 0 { " " }
        <tspan x="0" y={ground + 19 + at * scene.line_height}>{line}</tspan>
      }
    </text>
  </g>
}

// The arrow points at the person who is depended on. A longer one arches higher.
view SupportArrow(from: Figure, to: Figure) {
  live peak = max(50, 90 - (to.x - from.x).abs() / 7)
  live tip = to.top() - 5

  <path
    class="support"
    d="M{from.x} {from.top() - 4} C{from.x} {@peak} {to.x} {@peak} {to.x} {@tip - 6}"
  />
  <path class="arrowhead" d="M{to.x} {@tip} l-4 -7 h8 Z"/>
}
