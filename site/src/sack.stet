// The picture of a mailbag.
import ./mail { Contents }

// It's drawn round the origin.
pub view Sack(contents: Contents, is_lost: Bool = false) {
  <g class="sack of-{contents.owner.name} rate-{contents.rate.name}" class.lost={is_lost}>
    <path d="M-5 -14L-3 -9C-9 -6 -10.5 3 -9.5 8Q-9 11 -5 11H5Q9 11 9.5 8C10.5 3 9 -6 3 -9L5 -14Q0 -12 -5 -14Z"/>
    <path class="cord" d="M-4 -9H4"/>
    <text y="7">{contents.initial()}</text>
  </g>
}

pub view SackIcon(contents: Contents) {
  <svg class="sack-icon" viewBox="-12 -16 24 29" aria-hidden="true">
    <Sack contents={contents}/>
  </svg>
}
