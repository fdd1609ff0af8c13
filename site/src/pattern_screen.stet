// One pattern.
import ../../src/account
import ../../src/attempts
import ../../src/patterns { Pattern }
import ./badges { StageBadge, size_text }
import ./hand_in { HandIn }
import ./layout { BackLink, Shell }
import ./pattern_actions { PatternActions }
import ./swatch { Swatch }
import ./workbench { Workbench }

view PatternScreen(id: Text) at "/patterns/{id}" in Shell {
  live pattern = await Server.patterns.get(id)
  live is_instructor = await Server.account.is_instructor()
  live last_handed_in = await Server.attempts.last_setup(id)

  <title>{@pattern.design.title}</title>
  <BackLink href="/">"Patterns"</BackLink>
  <header>
    <Heading pattern={@pattern}/>
    if @is_instructor { <PatternActions pattern={@pattern}/> }
  </header>
  <div class="dye-{@pattern.design.dye.name}">
    // A new grid starts the workbench over, so that Undo can't go back to another size.
    <Workbench
      key={@pattern.design.cloth}
      pattern_id={id}
      pattern={@pattern.design.cloth}
      last_handed_in={@last_handed_in}
    >
      view buttons(setup) {
        if not @is_instructor {
          <HandIn pattern={@pattern} setup={setup} last_handed_in={@last_handed_in}/>
        }
      }
    </Workbench>
  </div>
}

view Heading(pattern: Pattern) {
  live design = pattern.design

  <div class="heading">
    <div class="thumbnail">
      <Swatch cloth={@design.cloth} dye={@design.dye} threads={16} rows={16}/>
    </div>
    <hgroup>
      <h1>{@design.title} <StageBadge stage={pattern.stage}/></h1>
      <p>
        if @design.brief.is_blank() { {size_text(@design.cloth)} } else { {@design.brief} }
      </p>
    </hgroup>
  </div>
}
