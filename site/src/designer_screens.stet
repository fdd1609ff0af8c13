// Where an instructor makes a pattern, or changes one.
import drafts
import editing { Draft }
import router
import ../../share/cloth { Cloth }
import ../../share/design { Design, Dye }
import ../../share/grading { fewest_shafts }
import ../../share/terms { Terms }
import ../../src/patterns
import ./cloth_editor { ClothEditor }
import ./editor_state { EditorState }
import ./layout { Field, Shell }
import ./side_scroller { SideScroller }
import ./sketching
import ./squares { Picture }
import ./swatch { Swatch }

view NewPattern() at "/patterns/new" in Shell {
  live original = await Server.patterns.design_to_copy(none)  // This refuses an apprentice.

  <NewPatternForm original={@original}/>
}

// Unsaved work is kept by its screen's path, so each pattern's copy has a path of its own.
view CopyPattern(id: Text) at "/patterns/{id}/copy" in Shell {
  live original = await Server.patterns.design_to_copy(id)

  <NewPatternForm original={@original}/>
}

view NewPatternForm(original: Design?) {
  var draft = Draft<Design>.blank().preset((edit new) => {
    if original is some(design) { new.set(design) } else { new.cloth.set(sketching.blank(8, 8)) }
  })

  <title>"New pattern"</title>
  <h1>"New pattern"</h1>
  <form
    edits={edit @draft}
    key={1}
    on.submit={
      id = await Server.patterns.add(form)
      form.reset()
      router.replace("/patterns/{id}")
    }
  >
    <drafts.Autosave name="new pattern"/>
    <DesignFields draft={edit @draft}>
      <footer>
        <button class="primary">"Save as a draft"</button>
        <button
          type="button"
          on.click={
            form.reset()
            router.push("/")
          }
        >
          "Cancel"
        </button>
      </footer>
    </DesignFields>
  </form>
}

view EditPattern(id: Text) at "/patterns/{id}/edit" in Shell {
  live pattern = await Server.patterns.to_edit(id)
  var draft = Draft.of(@pattern.design)

  live has_new_terms = @draft.terms.is_on() != (@pattern.design.terms is not none)
    or (@draft.terms.value() else none) != @pattern.design.terms
  live state = EditorState.of(@pattern, @draft.cloth.value(), has_new_terms: @has_new_terms)

  <title>"Edit {@pattern.design.title}"</title>
  <h1>"Edit the pattern"</h1>
  <form
    edits={edit @draft}
    key={id}
    on.submit={
      if @state.offer is :new_draft | :new_draft_or_old_grid {
        // allow(unchecked-edit): this saves a copy, and replaces nothing.
        new_id = await Server.patterns.add(form)
        form.reset()
        router.push("/patterns/{new_id}")
      } else {
        await Server.patterns.update(id, form)
        router.push("/patterns/{id}")
      }
    }
  >
    <drafts.Autosave name="pattern"/>
    <Notice text={@state.terms_notice()}/>
    <DesignFields draft={edit @draft} state={@state}>
      view above_grid() {
        <Notice text={@state.grid_notice(is_test_piece: @pattern.design.terms is not none)}/>
      }
      <footer>
        match @state.offer {
          :save => <button class="primary">"Save"</button>
          // A submit button would be stopped by a term that was left blank.
          :save_without_terms => <button
            type="button"
            class="primary"
            on.click={
              @draft.terms.set(@pattern.design.terms)
              form.submit()
            }
          >
            "Save without the new terms"
          </button>
          :new_draft => <button class="primary">"Save as a new draft"</button>
          :new_draft_or_old_grid => {
            <button class="primary">"Save as a new draft"</button>
            <button type="button" on.click={@draft.cloth.set(@pattern.design.cloth)}>
              "Put the old grid back"
            </button>
          }
        }
        <button
          type="button"
          on.click={
            form.reset()
            router.push("/patterns/{id}")
          }
        >
          "Cancel"
        </button>
      </footer>
    </DesignFields>
  </form>
}

view Notice(text: Text?) {
  if text is some(words) { <p class="alert" role="status">{words}</p> }
}

// `children` are the form's buttons.
view DesignFields(
  edit draft: Draft<Design>,
  state: EditorState = :draft,
  above_grid: view() = view() {},
  children: view(),
) {
  cloth = @draft.cloth.value() else return
  dye = @draft.dye.value() else :indigo

  <div class="designer dye-{dye.name}">
    <div class="card stack full-bleed" form-part={edit @draft.cloth}>
      above_grid()
      if state.is_grid_locked {
        <SideScroller class="paper">
          <Picture class="fixed-grid" sheet={:cloth} columns={cloth.columns} aria-label="Pattern"/>
        </SideScroller>
      } else {
        <p class="muted">
          "Tick each square where the lengthwise thread lies on top. Drag to tick several."
        </p>
        <ClothEditor cloth={cloth} on.change={@draft.cloth.set(value)}/>
      }
    </div>
    <div class="stack">
      <Preview cloth={cloth} dye={dye}/>
      <Field label="Name" value={edit @draft.title} required/>
      <div>
        <label>
          "Note for the apprentices" <textarea rows="3" value={edit @draft.brief}></textarea>
        </label>
      </div>
      <label>
        "Dye"
        <select value={edit @draft.dye}>
          for choice in Dye.all { <option value={choice.name}>{choice.label}</option> }
        </select>
      </label>
      if state.are_terms_locked {
        <LockedTerms terms={@draft.terms.value() else none}/>
      } else {
        <TermsFields terms={edit @draft.terms}/>
      }
      children()
    </div>
  </div>
}

view TermsFields(edit terms: Draft<Terms?>) {
  <label><input type="checkbox" checked={edit @terms}/> "Test piece"</label>
  if @terms.is_on() {
    <div class="terms">
      <Field label="Shafts" inputmode="numeric" value={edit @terms.shafts} required/>
      <Field label="Attempts" inputmode="numeric" value={edit @terms.attempts} required/>
      <Field label="Minutes" inputmode="numeric" value={edit @terms.minutes} required/>
    </div>
  }
}

// These fields aren't tied to the draft. If unsaved work has changed a part that's tied to a
// disabled field, Autosave puts none of that work back, not even the grid.
view LockedTerms(terms: Terms?) {
  <label><input type="checkbox" checked={terms is not none} disabled/> "Test piece"</label>
  if terms is some(given) {
    <div class="terms">
      <Field label="Shafts" value={given.shafts} disabled/>
      <Field label="Attempts" value={given.attempts} disabled/>
      <Field label="Minutes" value={given.minutes} disabled/>
    </div>
  }
  <small class="muted">"Only a draft's terms can be set or changed."</small>
}

view Preview(cloth: Cloth, dye: Dye) {
  live unbound = sketching.unbound_threads(cloth)

  <div class="preview"><Swatch cloth={cloth} dye={dye} threads={40} rows={24}/></div>
  <p class="facts">
    <strong>"Fewest shafts: {fewest_shafts(cloth)}"</strong>
    <small class="muted">
      if @unbound == 0 {
        "That's one for each different column."
      } else {
        "In real cloth, {@unbound.with_noun("thread", "threads")} would never be woven in."
      }
    </small>
  </p>
}
