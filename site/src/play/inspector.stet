// A large cutaway of the parcel that's being followed, and each change of paper that led to it.
import ../art/cutaway { CutawayPicture }
import ../parts/playback { playback }
import ../parts/words
import ../rules/layout { Layout }
import ./story

// A parcel in a loop can change its paper a great many times.
const max_frames = 11

pub view Inspector(layout: Layout, run: playback) {
  live shipment = run.batch.shipments[run.followed]
  live address = @shipment.trip.parcel.address
  live events = story.so_far(layout, @shipment, run.tick)
  live latest = @events[@events.size - 1]
  live changes = @events.filter(event => event.is_change_of_paper)

  <section class="inspector" aria-label="Cutaway">
    <CutawayPicture class="large" address={@address} wrapping={@latest.wrapping}/>
    <div>
      <h2>"Parcel {run.followed + 1}, for door {@address.letter}"</h2>
      <ol class="stack-of-layers" aria-label="Layers, from the outside in">
        for i, paper in reverse @latest.wrapping.layers key i {
          <li class="tag-{paper.name}">{paper.name}</li>
        }
        <li>"gift"</li>
      </ol>
      <p>{@latest.text}</p>
    </div>
    <div class="frames">
      for event in @changes[max(@changes.size - max_frames, 0)..] key event.tick {
        <button
          class="plain"
          aria-label="Go back to {words.layers(event.wrapping)}"
          data-tip={event.text}
          on.click={
            run.follow(run.followed)
            run.go_to(event.tick)
          }
        >
          <CutawayPicture address={@address} wrapping={event.wrapping}/>
        </button>
      }
    </div>
  </section>
}
