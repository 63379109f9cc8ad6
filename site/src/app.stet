import ./braid { from_counts }
import ./cord
import ./rope_view { Rope }

view Page() {
  ring = cord.ring_for(7)

  <main>
    <svg viewBox="-500 -500 1000 1000" role="img" aria-label="The cord">
      <Rope points={cord.at_rest(ring, from_counts([3, 1, 3]))} thickness={ring.thickness}/>
    </svg>
  </main>
}
