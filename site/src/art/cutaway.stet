// A parcel with its front sliced off, which shows every layer around the gift.
import ../rules/floor { Address }
import ../rules/wrapping { Wrapping }

const gift_reach = 11
const layer_thickness = 4
const depth = 6

// Drawn around the origin. The gift is 22 units wide, and the thickest parcel is 62.
pub view Cutaway(address: Address, wrapping: Wrapping) {
  live reach = gift_reach + layer_thickness * wrapping.layers.size
  live lid = "M{-@reach} {-@reach}l{depth} {-depth}h{2 * @reach}l{-depth} {depth}z"
  live side = "M{@reach} {-@reach}l{depth} {-depth}v{2 * @reach}l{-depth} {depth}z"
  live ribbon = "M-2 {-@reach}l{depth} {-depth}h4l{-depth} {depth}z"
    + "M{@reach} -2l{depth} {-depth}v4l{-depth} {depth}z"

  <g class="cutaway">
    <path class="face paper-{wrapping.outermost()?.name else "none"}" d={@lid + @side}/>
    <path class="ribbon" d={@ribbon}/>
    <path class="shade" d={@side}/>
    for i, paper in reverse wrapping.layers key i {
      <Square reach={gift_reach + layer_thickness * (i + 1)} class="layer paper-{paper.name}"/>
    }
    <Square reach={gift_reach} class="gift paper-none"/>
    <text y="5.6">"{address.letter}"</text>
  </g>
}

view Square(reach: Int, ...rect) {
  <rect x={-reach} y={-reach} width={2 * reach} height={2 * reach} .../>
}

// A cutaway that stands by itself, outside a drawing of a floor. A thick parcel is drawn to a
// smaller scale, so that it fits.
pub view CutawayPicture(address: Address, wrapping: Wrapping, ...svg) {
  live reach = gift_reach + layer_thickness * max(wrapping.layers.size, 1) + 1
  live size = 2 * @reach + depth

  <svg viewBox="{-@reach} {-@reach - depth} {@size} {@size}" aria-hidden="true" ...>
    <Cutaway address={address} wrapping={wrapping}/>
  </svg>
}
