// The Teams tab of a class that has no draft yet.
import icons { Icon }
import ./draft_builder { builder }

pub view FirstDraft(id: Str, obstacle: Text?) {
  live building = builder(id, [])

  <div class="card first-draft">
    <span class="emblem"><Icon name={icons.shapes}/></span>
    <h2>"No draft yet"</h2>
    <p class="muted">
      "Every team will have a free hour in common, and no avoided pair. After that, the student with the fewest of their picks is helped first. Students see nothing until you publish."
    </p>
    if (obstacle else @building.found_none) is some(problem) {
      <p class="alert warning" role="alert">{problem}</p>
    }
    <button
      class="primary"
      disabled={obstacle is not none}
      aria-busy={if @building.is_busy { true }}
      on.click={@building.run()}
    >
      "Build a draft"
    </button>
  </div>
}
