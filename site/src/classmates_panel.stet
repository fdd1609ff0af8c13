// Classmates' setups for one pattern.
import avatar { Avatar }
import icons { Icon }
import ../../share/cloth { Cloth }
import ../../src/classmates { Solution }
import ./badges { GradeBadge }
import ./chart { Chart }

// `solutions` is none until this apprentice has passed, and while the pattern `is_under_test`.
pub view Classmates(cloth: Cloth, solutions: List<Solution>?, is_under_test: Bool) {
  var chosen_id = ""

  if solutions is not some(listed) {
    <div class="empty">
      <Icon name={icons.lock}/>
      if is_under_test {
        <p>"Classmates' setups open when this test piece is released, to those who passed it."</p>
      } else {
        <p>"Pass this pattern to see how your classmates set up their looms."</p>
      }
    </div>
    return
  }

  if listed.is_empty() {
    <p class="empty">"You're the first to pass. Others' setups will appear here when they do."</p>
    return
  }

  chosen = listed.first_where(it => it.apprentice_id == @chosen_id) else listed[0]

  <div class="stack">
    <div class="row" role="group" aria-label="Classmates">
      for solution in listed {
        <button
          class="plain classmate"
          aria-label="{solution.apprentice}'s setup"
          aria-pressed={solution.apprentice_id == chosen.apprentice_id}
          on.click={@chosen_id = solution.apprentice_id}
        >
          <Avatar name={solution.apprentice}/>
          <strong>{solution.apprentice}</strong>
          <small>{solution.verdict.shafts.with_noun("shaft", "shafts")}</small>
        </button>
      }
    </div>
    <div class="card stack full-bleed">
      <hgroup>
        <h2 class="with-badge">
          "{chosen.apprentice}'s setup" <GradeBadge grade={chosen.verdict.grade}/>
        </h2>
        <p class="comparison">
          if chosen.is_like_mine {
            "The same threads share a shaft as in yours. At most, the shafts' numbers differ."
          } else {
            "The threads are shared out differently from yours, and the cloth is the same."
          }
        </p>
      </hgroup>
      <Chart cloth={cloth} setup={chosen.setup}/>
    </div>
  </div>
}
