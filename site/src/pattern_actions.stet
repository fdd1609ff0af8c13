// An instructor's buttons for one pattern.
import calls
import icons { Icon }
import router
import widgets/dialog
import widgets/menus
import widgets/toasts
import ../../share/design { Stage }
import ../../src/patterns { Pattern }

// `is_begun` says that someone has handed in an attempt or started a sitting.
pub view PatternActions(pattern: Pattern, is_begun: Bool) {
  live decision = calls.deciding_on(pattern)

  action move_to(stage: Stage) {
    skip if running

    await Server.patterns.set_stage(@decision.seen, stage)
    toasts.show(announcement(stage), kind: :success)
  }

  action release() {
    skip if running

    question = "Release {pattern.design.title}?"
    detail = "Everyone will see its grid, and those who passed will see each other's setups. It can never be reopened or hidden."
    if await dialog.confirm(
      question,
      detail: detail,
      accept: "Release for good",
      is_destructive: true,
    ) {
      await Server.patterns.set_stage(@decision.seen, :released)
      toasts.show(announcement(:released), kind: :success)
    }
  }

  action delete() {
    skip if running

    question = "Delete {pattern.design.title}?"
    if not await dialog.confirm(question, accept: "Delete", is_destructive: true) { return }
    await Server.patterns.delete(@decision.seen)
    router.replace("/")
  }

  <div class="row">
    match pattern.stage {
      :draft => <button class="primary" on.click={move_to(:open)}>"Publish"</button>
      :open => <button on.click={move_to(:closed)}>"Close to attempts"</button>
      :closed => {
        <button on.click={move_to(:open)}>"Reopen"</button>
        if pattern.design.terms is not none { <button on.click={release()}>"Release"</button> }
      }
      :released => {}
    }
    <a class="button" href="/patterns/{pattern.id}/edit">"Edit"</a>
    <menus.Menu class="icon" aria-label="More actions">
      view label() { <Icon name={icons.ellipsis}/> }
      <menus.MenuLink href="/patterns/{pattern.id}/copy">"Make a copy"</menus.MenuLink>
      if pattern.stage is :open | :closed and not is_begun {
        <menus.MenuItem on.click={move_to(:draft)}>"Take back to a draft"</menus.MenuItem>
      }
      if not is_begun {
        <menus.MenuItem on.click={delete()}>"Delete this pattern"</menus.MenuItem>
      }
    </menus.Menu>
  </div>
}

table announcement(stage: Stage) -> Str {
  :draft    => "Only instructors can see it now."
  :open     => "Apprentices can work on it now."
  :closed   => "It takes no more attempts."
  :released => "Everyone can see it and practice on it now."
}
