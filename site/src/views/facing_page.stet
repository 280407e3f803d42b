// The right-hand page, which follows the tab that's chosen.
import ../book
import ../bookmark { Stage }
import ../rules/boat { Island }
import ../rules/scenes
import ../rules/unloading
import ./advice { Advice }
import ./arrival_report { ArrivalReport }
import ./deck_drawing { DeckDrawing }
import ./roll_call { RollCall }
import ./run_summary { RunSummary }

pub view FacingPage() {
  <header class="page-head">
    match bookmark.chapter {
      :loading => <Heading title="The morning run" detail="On over the stern, off over the bow"/>
      :boarding => <Heading title="Wave aboard" detail="Port by port, then lane by lane"/>
      :island(island, _) => <Heading
        title="At {island.title}"
        detail={
          if bookmark.scene is :leaving(port) {
            "As the boat leaves for {port.next.title}"
          } else {
            "As the ramp goes down at {island.arrival}"
          }
        }
      />
    }
    <Stamp/>
  </header>
  <div class="facing">
    <DeckDrawing/>
    <div class="commentary">
      match bookmark.chapter {
        :loading => {
          <Advice/>
          <RunSummary/>
        }
        :boarding => <RollCall/>
        :island(island, stage) => {
          if scenes.port_at(island) is not none { <CrossingSwitch island={island} stage={stage}/> }
          <ArrivalReport island={island}/>
        }
      }
    </div>
  </div>
}

view Heading(title: Str, detail: Str) { <hgroup><h2>{title}</h2><p>{detail}</p></hgroup> }

view CrossingSwitch(island: Island, stage: Stage) {
  <div class="segmented" role="group" aria-label="Crossing">
    <button
      aria-pressed={stage == :arriving}
      on.click={bookmark.turn_to(:island(island, :arriving))}
    >
      "Arriving"
    </button>
    <button aria-pressed={stage == :leaving} on.click={bookmark.turn_to(:island(island, :leaving))}>
      "Leaving"
    </button>
  </div>
}

view Stamp() {
  <div role="status">
    match unloading.verdict(book.plan) {
      :nothing_booked => {}
      :boxed_in(count) => <span class="stamp trouble">"{count} boxed in on the run"</span>
      :left_behind(count) => <span class="stamp trouble">"{count} left on the quay"</span>
      :clear => <span class="stamp good">"Clear to sail"</span>
    }
  </div>
}
