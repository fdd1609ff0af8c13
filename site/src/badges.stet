// The small labels that several screens show.
import icons { Icon }
import ../../share/cloth { Cloth }
import ../../share/design { Stage }
import ../../share/grading { Grade }
import ../../share/terms { Terms }

// An open pattern needs no label.
pub view StageBadge(stage: Stage) {
  match stage {
    :draft => <span class="badge primary">"Draft"</span>
    :closed => <span class="badge">"Closed"</span>
    :released => <span class="badge">"Released"</span>
    :open => {}
  }
}

pub view TestPieceBadge() {
  <span class="badge hue-4"><Icon name={icons.timer}/>"Test piece"</span>
}

pub view GradeBadge(grade: Grade) {
  match grade {
    :no_match => <span class="badge danger"><Icon name={icons.x}/>{grade.label}</span>
    :passed => <span class="badge success"><Icon name={icons.check}/>{grade.label}</span>
    :extra_credit => <span class="badge warning gold"><Icon name={icons.star}/>{grade.label}</span>
  }
}

// An apprentice in an instructor's table. The address tells namesakes apart.
pub view NameAndAddress(name: Str, email: Str) { {name} <small class="address">{email}</small> }

pub fn size_text(cloth: Cloth) -> Text {
  "{cloth.thread_count()} threads × {cloth.row_count()} rows"
}

pub fn terms_text(terms: Terms) -> Text {
  Terms { shafts, attempts, minutes } = terms
  "{shafts.with_noun("shaft", "shafts")}, {attempts.with_noun("attempt", "attempts")}, {minutes} minutes"
}
