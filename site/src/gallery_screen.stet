// The first screen, which has a card for each pattern.
import ../../src/patterns
import ./layout { Shell }

view Gallery() at "/" in Shell {
  live listed = await Server.patterns.list()

  <h1>"Patterns"</h1>
  if @listed.is_empty() { <p class="empty">"There are no patterns yet."</p> }
  <ul>
    for pattern in @listed { <li>{pattern.design.title}</li> }
  </ul>
}
