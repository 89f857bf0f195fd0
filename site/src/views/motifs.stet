// The artwork for each motif, on a plate whose radius is 100. Its rim runs from 68 to 97. The
// shapes take their paint from the group that they're drawn in.
import ../rules/layers { Layer }

pub view Artwork(layer: Layer) {
  match layer.motif {
    :rim_ground => <circle r="83" fill="none" stroke-width="28"/>
    :well_ground => <circle r="62" stroke="none"/>
    :panels => <Around count={6}><Panel/></Around>
    :trellis => <Around count={36}>
      <path d="M-6.2-70L8.3-95M6.2-70L-8.3-95" stroke-width="1"/>
    </Around>
    :garland => <Around count={24}><Sprig/></Around>
    :blossoms => <Around count={6}><Posy/></Around>
    :scrolls => <Around count={6} turn={30}><Scroll/></Around>
    :beads => <Around count={60}><circle cy="-64" r="1.7" stroke="none"/></Around>
    :foliage => <Foliage/>
    :flowers => <Flowers/>
    :cypher => <Cypher letters={layer.lettering.trim()}/>
    :lines => {
      <circle r="97.6" fill="none" stroke-width="3.2"/>
      <circle r="68.6" fill="none" stroke-width="1.8"/>
    }
  }
}

view Around(count: Int, turn: Int = 0, children: view()) {
  for step in 0..count {
    <g transform="rotate({turn + 360 * step / count})">children()</g>
  }
}

view Panel() {
  <path
    stroke="none"
    d="M0-93.5C6-95 11-93.5 14-90C20-90 23-85 22-80C22-74 16-71 11-73C8-71.5 4-72 0-73C-4-72-8-71.5-11-73C-16-71-22-74-22-80C-23-85-20-90-14-90C-11-93.5-6-95 0-93.5Z"
  />
}

view Sprig() {
  <path d="M-11-82Q0-84 11-82" fill="none" stroke-width=".9"/>
  <path d="M-8-82.5Q-5-92 7-91Q2-83-8-82.5ZM-1-82.5Q2-73 13-74Q9-82-1-82.5Z" stroke="none"/>
  <circle cx="10" cy="-87" r="1.3" stroke="none"/>
}

view Posy() {
  <g transform="translate(0 -83) scale(.42)"><Rose/></g>
  <g transform="translate(12.5 -81.5) scale(.26)"><Rose/></g>
  <g transform="translate(-12.5 -81.5) scale(.26)"><Rose/></g>
}

view Scroll() {
  for side in [1, -1] {
    <g transform="scale({side} 1)">
      <path
        d="M0-72C2-80 6-91 13-90C19-89 18-81 13.5-82C11-82.5 11.5-86 13.5-85.5M1-73C5-78 12-79 14-75C15-72 11-70.5 10-73"
        fill="none"
        stroke-width="1.2"
      />
      <circle cx="19.5" cy="-91" r="1" stroke="none"/>
    </g>
  }
  <path d="M0-94.5Q4.5-88 0-81Q-4.5-88 0-94.5Z" stroke="none"/>
}

view Rose() {
  <g stroke="#fff" stroke-opacity=".55" stroke-width=".7">
    <Around count={6}><path d="M0 0C-13-7-8-17 0-15.5C8-17 13-7 0 0Z"/></Around>
    <circle r="10" fill="#000" fill-opacity=".12" stroke="none"/>
    <Around count={5} turn={25}><path d="M0 0C-9-4-6-11 0-10C6-11 9-4 0 0Z"/></Around>
    <circle r="4.5" fill="#000" fill-opacity=".25"/>
    <path d="M-2 1Q-2-2.5 1-2Q3 0 .5 1.2" fill="none"/>
  </g>
}

view Flowers() {
  <g transform="translate(-7 3) scale(1.15)"><Rose/></g>
  <g transform="translate(16 -12) rotate(20) scale(.8)"><Rose/></g>
  <g transform="translate(15 17) rotate(40) scale(.6)"><Rose/></g>
  <g transform="translate(-12 -24) scale(.4)"><Rose/></g>
}

view Foliage() {
  for (angle, length) in [
    (-62, 1.0), (-8, 0.9), (38, 1.05), (100, 0.95), (160, 1.0), (205, 0.8), (250, 1.0),
  ]
      key angle {
    <g transform="rotate({angle}) scale({length})">
      <path d="M0 0Q-2-20 1-36" fill="none" stroke-width=".9"/>
      <path
        d="M1-34Q-6-43 3-52Q9-42 1-34ZM0-27Q-11-27-13-38Q-2-38 0-27ZM0-25Q10-25 14-35Q3-37 0-25Z"
        fill-opacity=".72"
        stroke-width=".5"
      />
    </g>
  }
}

view Cypher(letters: Str) {
  shown = if letters.is_empty() { "AB" } else { letters }
  size = min(38, 70 / shown.char_count())

  <circle r="32" fill="none" stroke-width=".8"/>
  <Around count={36}><circle cy="-36" r=".9" stroke="none"/></Around>
  <text class="cypher" font-size={size} text-anchor="middle" dy=".34em" stroke="none">{shown}</text>
}
