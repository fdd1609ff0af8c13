// The small labels that several screens show.
import ../../share/cloth { Cloth }
import ../../share/design { Stage }

// An open pattern needs no label.
pub view StageBadge(stage: Stage) {
  match stage {
    :draft => <span class="badge warning">"Draft"</span>
    :closed => <span class="badge">"Closed"</span>
    :open => {}
  }
}

pub fn size_text(cloth: Cloth) -> Text {
  "{cloth.thread_count()} threads × {cloth.row_count()} rows"
}
