// A wheelchair with one part picked out, so that a problem can be recognized without reading.
import ../../src/problem { Part }

pub view Chair(part: Part) {
  <svg class="chair" viewBox="0 0 72 72" aria-hidden="true">
    <path class.picked={part is :frame} d="M9 11h8l5 25h26l6 18M27 47l24-1"/>
    <g class.picked={part is :rear_wheels}>
      <circle cx="27" cy="47" r="17"/>
      <circle cx="27" cy="47" r="1.5"/>
    </g>
    <path class="padded" class.picked={part is :seat} d="M21.5 15l3 15M27 32h19"/>
    <path class.picked={part is :brakes} d="M46 44l3-7 5-11h3"/>
    <g class.picked={part is :front_wheels}>
      <path d="M52 50l-1 9"/>
      <circle cx="51" cy="59" r="5"/>
    </g>
    <path class.picked={part is :footrests} d="M54 47l3 7h9"/>
    if part is :other {
      <path class="picked" d="M51 12a5 5 0 1 1 7 4.5q-2 1-2 3.5M56 25v.1"/>
    }
  </svg>
}
