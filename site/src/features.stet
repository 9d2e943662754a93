// The features that the creatures' bodies are put together from.
import ./layout

// How far an eye is open is up to the style sheet, which knows the creature's mood.
pub view Eye(x: Int, y: Int, size: Int) {
  <g transform="translate({x} {y}) scale({F64(size) / 30.0})">
    <circle class="skin" r="34"/>
    <path class="lashes" d="M -23 2 Q 0 22 23 2 M -15 9 l -5 8 M 0 12 v 9 M 15 9 l 5 8"/>
    <g class="eyeball">
      <circle class="white" r="28"/>
      <circle class="pupil" cy="2" r="16"/>
      <circle class="white" cx="-6" cy="-5" r="5"/>
      <path
        class="swirl"
        d="M 0 0 a 4 4 0 0 1 8 0 a 8 8 0 0 1 -16 0 a 12 12 0 0 1 24 0 a 17 17 0 0 1 -34 0"
      />
    </g>
  </g>
}

// A mouth that's a small snore until the creature wakes, and then a grin, or a frown if it's faint.
pub view Mouth(x: Int, y: Int) {
  <g transform="translate({x} {y})">
    <ellipse class="snore" rx="8" ry="10"/>
    <path class="grin" d="M -28 -10 Q 0 -2 28 -10 C 24 26 -24 26 -28 -10 Z"/>
    <path class="frown" d="M -21 10 Q 0 -16 21 10"/>
  </g>
}

// An outlined arm, leg or tentacle.
pub view Limb(path: Str, width: Int) {
  <path class="limb-edge" d={path} stroke-width={width + 5}/>
  <path class="limb" d={path} stroke-width={width}/>
}

// Each freckle is an x, a y and a radius.
pub view Freckles(spots: [(Int, Int, Int)]) {
  for index, (x, y, radius) in spots key index {
    <circle class="freckle" cx={x} cy={y} r={radius}/>
  }
}

// Rocks its children gently about a point.
pub view Waving(x: Int, y: Int, children: view()) {
  <g class="waving" style.transform-origin="{x}px {y}px" style.animation-delay="{-7 * (x + y)}ms">
    children()
  </g>
}

// Draws its children on the left, and again as their reflection on the right.
pub view Paired(children: view()) {
  <g>children()</g>
  <g transform="translate({layout.width} 0) scale(-1 1)">children()</g>
}
