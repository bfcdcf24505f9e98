// The pieces that show a title in a list.
import ../../src/coverage { Coverage }
import ./words { status_label, status_tone }

const most_spines = 8

pub view TitleLink(id: Str, title: Str, detail: Str) {
  <div class="two-lines">
    <a class="journal" href="/titles/{id}">{title}</a>
    if not detail.is_empty() { <small>{detail}</small> }
  </div>
}

// A tiny shelf, with a spine for each promised copy and a gap for each that's still needed.
pub view Spines(promised: Int, minimum: Int) {
  <span class="copies" data-tip="{promised} promised, {minimum} needed">
    <span class="spines" aria-hidden="true">
      gaps = (minimum - promised).clamp(0, most_spines)
      for i in 0..min(promised, most_spines - gaps) key i { <i class="spine"></i> }
      for i in 0..gaps key i { <i class="gap"></i> }
    </span>
    <span class="tally">"{promised} of {minimum}"</span>
  </span>
}

pub view CoverageCell(coverage: Coverage) {
  <span class="copies">
    <Spines promised={coverage.promised} minimum={coverage.minimum}/>
    if coverage.status is not :covered {
      <span class="badge {status_tone(coverage.status)}">{status_label(coverage.status)}</span>
    }
  </span>
}
