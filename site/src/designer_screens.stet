// Where an instructor makes a pattern, or changes one.
import drafts
import editing { Draft }
import router
import ../../share/cloth { Cloth }
import ../../share/design { Design, Dye }
import ../../share/grading { fewest_shafts }
import ../../share/terms { Terms }
import ../../src/patterns
import ./cloth_editor { ClothEditor }
import ./layout { Field, Shell }
import ./side_scroller { SideScroller }
import ./sketching
import ./squares { Picture }
import ./swatch { Swatch }

// Publishing fixes a pattern's terms, and the first attempt or sitting fixes its grid. A part that
// was being changed just then is overtaken.
type Part = editable | fixed | overtaken

view NewPattern() at "/patterns/new" in Shell {
  live original = await Server.patterns.design_to_copy(none)  // This refuses an apprentice.

  <NewPatternForm original={@original}/>
}

// Unsaved work is kept by its screen's path, so each pattern's copy has a path of its own.
view CopyPattern(id: Text) at "/patterns/{id}/copy" in Shell {
  live original = await Server.patterns.design_to_copy(id)

  <NewPatternForm original={@original}/>
}

view NewPatternForm(original: Design?) {
  var draft = Draft<Design>.blank().preset((edit new) => {
    if original is some(design) { new.set(design) } else { new.cloth.set(sketching.blank(8, 8)) }
  })

  <title>"New pattern"</title>
  <h1>"New pattern"</h1>
  <form
    edits={edit @draft}
    key={1}
    on.submit={
      id = await Server.patterns.add(form)
      form.reset()
      router.replace("/patterns/{id}")
    }
  >
    <drafts.Autosave name="new pattern"/>
    <DesignFields draft={edit @draft}>
      <footer>
        <button class="primary">"Save as a draft"</button>
        <button
          type="button"
          on.click={
            form.reset()
            router.push("/")
          }
        >
          "Cancel"
        </button>
      </footer>
    </DesignFields>
  </form>
}

view EditPattern(id: Text) at "/patterns/{id}/edit" in Shell {
  live pattern = await Server.patterns.to_edit(id)
  var draft = Draft.of(@pattern.design)

  live grid: Part = if not @pattern.is_begun {
    :editable
  } else if @draft.cloth.value() == @pattern.design.cloth {
    :fixed
  } else {
    :overtaken
  }

  // An overtaken grid goes in a new draft, which can have any terms.
  live terms: Part = if @pattern.stage is :draft or @grid is :overtaken {
    :editable
  } else if @draft.terms.is_on() == (@pattern.design.terms is not none)
      and (@draft.terms.value() else none) == @pattern.design.terms {
    :fixed
  } else {
    :overtaken
  }

  live needs_new_terms = @terms is :overtaken
    and @draft.cloth.value() is some(cloth)
    and not Design { ..@pattern.design, cloth }.has_enough_shafts()

  <title>"Edit {@pattern.design.title}"</title>
  <h1>"Edit the pattern"</h1>
  <form
    edits={edit @draft}
    key={id}
    on.submit={
      if @grid is :overtaken or @needs_new_terms {
        // allow(unchecked-edit): this saves a copy, and replaces nothing.
        new_id = await Server.patterns.add(form)
        form.reset()
        router.push("/patterns/{new_id}")
      } else {
        await Server.patterns.update(id, form)
        router.push("/patterns/{id}")
      }
    }
  >
    <drafts.Autosave name="pattern"/>
    if @terms is :overtaken {
      <p class="alert" role="status">
        "Only a draft's terms can change, and this pattern has been published. "
        if @needs_new_terms {
          "Your grid needs more shafts than its terms give, but it can be saved with yours as a new draft."
        } else {
          "Your grid and the rest can be saved without the new terms."
        }
      </p>
    }
    <DesignFields
      draft={edit @draft}
      grid={@grid}
      is_test_piece={@pattern.design.terms is not none}
      are_terms_fixed={@terms is :fixed}
    >
      <footer>
        if @grid is :overtaken {
          <button class="primary">"Save as a new draft"</button>
          <button type="button" on.click={@draft.cloth.set(@pattern.design.cloth)}>
            "Put the old grid back"
          </button>
        } else if @needs_new_terms {
          <button class="primary">"Save as a new draft"</button>
        } else if @terms is :overtaken {
          // A submit button would be stopped by a term that was left blank.
          <button
            type="button"
            class="primary"
            on.click={
              @draft.terms.set(@pattern.design.terms)
              form.submit()
            }
          >
            "Save without the new terms"
          </button>
        } else {
          <button class="primary">"Save"</button>
        }
        <button
          type="button"
          on.click={
            form.reset()
            router.push("/patterns/{id}")
          }
        >
          "Cancel"
        </button>
      </footer>
    </DesignFields>
  </form>
}

// `children` are the form's buttons.
view DesignFields(
  edit draft: Draft<Design>,
  grid: Part = :editable,
  is_test_piece: Bool = false,
  are_terms_fixed: Bool = false,
  children: view(),
) {
  cloth = @draft.cloth.value() else return
  dye = @draft.dye.value() else :indigo

  <div class="designer dye-{dye.name}">
    <div class="card stack full-bleed" form-part={edit @draft.cloth}>
      if grid is not :editable {
        <p class="alert" role="status">
          if grid is :fixed and is_test_piece {
            "Someone has started this test piece, so its grid and terms can't change. For a new version, make a copy."
          } else if grid is :fixed {
            "Attempts have been judged against this grid, so it can't change. For a new version, make a copy."
          } else {
            if is_test_piece { "Someone started a sitting" } else { "Someone handed in an attempt" }
            " while you were redrawing the grid, so it can't change. Yours is below, and can be saved as a new pattern."
          }
        </p>
        <SideScroller class="paper">
          <Picture class="fixed-grid" sheet={:cloth} columns={cloth.columns} aria-label="Pattern"/>
        </SideScroller>
      } else {
        <p class="muted">
          "Tick each square where the lengthwise thread lies on top. Drag to tick several."
        </p>
        <ClothEditor cloth={cloth} on.change={@draft.cloth.set(value)}/>
      }
    </div>
    <div class="stack">
      <Preview cloth={cloth} dye={dye}/>
      <Field label="Name" value={edit @draft.title} required/>
      <div>
        <label>
          "Note for the apprentices" <textarea rows="3" value={edit @draft.brief}></textarea>
        </label>
      </div>
      <label>
        "Dye"
        <select value={edit @draft.dye}>
          for choice in Dye.all { <option value={choice.name}>{choice.label}</option> }
        </select>
      </label>
      if are_terms_fixed {
        <FixedTerms terms={@draft.terms.value() else none}/>
      } else {
        <TermsFields terms={edit @draft.terms}/>
      }
      children()
    </div>
  </div>
}

view TermsFields(edit terms: Draft<Terms?>) {
  <label><input type="checkbox" checked={edit @terms}/> "Test piece"</label>
  if @terms.is_on() {
    <div class="terms">
      <Field label="Shafts" inputmode="numeric" value={edit @terms.shafts} required/>
      <Field label="Attempts" inputmode="numeric" value={edit @terms.attempts} required/>
      <Field label="Minutes" inputmode="numeric" value={edit @terms.minutes} required/>
    </div>
  }
}

// These fields aren't tied to the draft. If unsaved work has changed a part that's tied to a
// disabled field, Autosave puts none of that work back, not even the grid.
view FixedTerms(terms: Terms?) {
  <label><input type="checkbox" checked={terms is not none} disabled/> "Test piece"</label>
  if terms is some(given) {
    <div class="terms">
      <Field label="Shafts" value={given.shafts} disabled/>
      <Field label="Attempts" value={given.attempts} disabled/>
      <Field label="Minutes" value={given.minutes} disabled/>
    </div>
  }
  <small class="muted">"Only a draft's terms can be set or changed."</small>
}

view Preview(cloth: Cloth, dye: Dye) {
  live unbound = sketching.unbound_threads(cloth)

  <div class="preview"><Swatch cloth={cloth} dye={dye} threads={40} rows={24}/></div>
  <p class="facts">
    <strong>"Fewest shafts: {fewest_shafts(cloth)}"</strong>
    <small class="muted">
      if @unbound == 0 {
        "That's one for each different column."
      } else {
        "In real cloth, {@unbound.with_noun("thread", "threads")} would never be woven in."
      }
    </small>
  </p>
}
