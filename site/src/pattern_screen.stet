// One pattern.
import ../../src/account
import ../../src/patterns { Pattern }
import ./badges { StageBadge, size_text }
import ./layout { BackLink, Shell }
import ./pattern_actions { PatternActions }
import ./swatch { Swatch }

view PatternScreen(id: Text) at "/patterns/{id}" in Shell {
  live pattern = await Server.patterns.get(id)
  live is_instructor = await Server.account.is_instructor()

  <title>{@pattern.design.title}</title>
  <BackLink href="/">"Patterns"</BackLink>
  <header>
    <Heading pattern={@pattern}/>
    if @is_instructor { <PatternActions pattern={@pattern}/> }
  </header>
}

view Heading(pattern: Pattern) {
  live design = pattern.design

  <div class="heading">
    <div class="thumbnail">
      <Swatch cloth={@design.cloth} dye={@design.dye} threads={16} rows={16}/>
    </div>
    <hgroup>
      <h1>{@design.title} <StageBadge stage={pattern.stage}/></h1>
      <p>
        if @design.brief.is_blank() { {size_text(@design.cloth)} } else { {@design.brief} }
      </p>
    </hgroup>
  </div>
}
