// The landscape behind the trail, and the house and the flag at its ends.

// Each is a tree's place across and down the picture, and its size.
const trees = [
  (215, 98, 9), (245, 101, 12), (470, 92, 10), (610, 94, 13), (640, 98, 8), (835, 108, 11),
  (862, 108, 14), (890, 106, 9), (1170, 94, 11),
]

pub view Landscape() {
  <svg
    class="landscape"
    viewBox="0 0 1200 180"
    preserveAspectRatio="xMidYMid slice"
    aria-hidden="true"
  >
    <circle class="sun" cx="570" cy="36" r="27"/>
    <path class="far" d="M0 70Q110 25 250 62T520 55T800 66T1000 72T1200 66V180H0Z"/>
    <path class="near" d="M0 88Q150 104 340 90T680 94T1000 94T1200 88V180H0Z"/>
    for (x, y, size) in trees key x {
      <ellipse class="leaves" cx={x} cy={y - 2 * size} rx={size} ry={size + 3}/>
      <path class="trunk" d="M{x} {y}v{-2 * size}"/>
    }
  </svg>
}

pub view House() {
  <svg class="house" viewBox="0 0 48 44" aria-hidden="true">
    <path class="roof" d="M33 4h5v12h-5z"/>
    <path class="wall" d="M7 20h34v24H7z"/>
    <path class="roof" d="M24 1 47 22H1z"/>
    <path class="door" d="M27 28h9v16h-9z"/>
    <path class="sun" d="M12 28h9v8h-9z"/>
  </svg>
}

pub view Flag() {
  <svg class="flag" viewBox="0 0 48 44" aria-hidden="true">
    <path d="M23 44V1h2l20 9-20 9v25z"/>
  </svg>
}
