import ./braid { Braid }
import ./cord { Point, Ring }
import ./rope

// This goes inside an <svg>.
pub view Rope(points: List<Point>, thickness: F64, marked: List<Point> = []) {
  live layers = rope.layers(points, thickness, marked: marked)

  <g class="rope">
    for layer in @layers {
      <g>
        <path class="shadow" d={layer.shadow} stroke-width={thickness * 1.8}/>
        <path class="shadow" d={layer.shadow} stroke-width={thickness * 1.5}/>
        <path class="shadow" d={layer.shadow} stroke-width={thickness * 1.25}/>
        <path class="edge" d={layer.body} stroke-width={thickness}/>
        <path class="body" d={layer.body} stroke-width={thickness * 0.76}/>
        <path class="shine" d={layer.body} stroke-width={thickness * 0.36}/>
        if not layer.marked.is_empty() {
          <path class="marked" d={layer.marked} stroke-width={thickness}/>
        }
        <path class="grooves" d={layer.grooves} stroke-width={thickness * 0.07}/>
      </g>
    }
  </g>
}

// The cord, with the deciding strand of one crossing in gold.
pub view MarkedRope(ring: Ring, braid: Braid, marked: Int?) {
  live strand = marked.map(at => cord.deciding_strand(ring, braid, at)) else []

  <Rope points={cord.at_rest(ring, braid)} thickness={ring.thickness} marked={@strand}/>
}
