// The first screen, which has a card for each pattern.
import icons { Icon }
import ../../src/account
import ../../src/patterns { Pattern }
import ./badges { StageBadge, size_text }
import ./layout { Shell }
import ./swatch { Swatch }

view Gallery() at "/" in Shell {
  live listed = await Server.patterns.list()
  live is_instructor = await Server.account.is_instructor()

  <header>
    <hgroup>
      <h1>"Patterns"</h1>
      if @is_instructor {
        <p>"The cloths that you've set for the class."</p>
      } else {
        <p>"Pick a cloth, and work out how to set up the loom for it."</p>
      }
    </hgroup>
    if @is_instructor {
      <a class="button primary" href="/patterns/new"><Icon name={icons.plus}/>"New pattern"</a>
    }
  </header>
  if @listed.is_empty() { <NoPatterns is_instructor={@is_instructor}/> }
  <ul class="gallery">
    for pattern in @listed { <PatternCard pattern={pattern}/> }
  </ul>
}

view NoPatterns(is_instructor: Bool) {
  <div class="empty">
    <p>"There are no patterns yet."</p>
    if is_instructor {
      <button on.click={await Server.patterns.load_samples()}>
        "Start with the classic weaves"
      </button>
    } else {
      <p>"They'll appear here as soon as your instructor publishes one."</p>
    }
  </div>
}

view PatternCard(pattern: Pattern) {
  live design = pattern.design

  <li class="pattern-card">
    <div class="sample"><Swatch cloth={@design.cloth} dye={@design.dye}/></div>
    <div class="caption">
      <h2><a href="/patterns/{pattern.id}">{@design.title}</a></h2>
      <StageBadge stage={pattern.stage}/>
      <small class="muted">{size_text(@design.cloth)}</small>
    </div>
  </li>
}
