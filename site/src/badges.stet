// The small labels that several screens show.
import icons { Icon }
import ../../share/cloth { Cloth }
import ../../share/design { Stage }
import ../../share/grading { Grade }
import ../../share/terms { Terms }

// An open pattern needs no label.
pub view StageBadge(stage: Stage) {
  match stage {
    :draft => <span class="badge primary">"Draft"</span>
    :closed => <span class="badge">"Closed"</span>
    :released => <span class="badge">"Released"</span>
    :open => {}
  }
}

pub view TestPieceBadge() {
  <span class="badge hue-4"><Icon name={icons.timer}/>"Test piece"</span>
}

pub view GradeBadge(grade: Grade) {
  <span class={classes_for(grade)}><GradeIcon grade={grade}/>{grade.label}</span>
}

// A link that looks like its grade's badge. `children` take the place of the grade's name.
pub view GradeLink(grade: Grade, children: view(), ...a) {
  <a class={classes_for(grade)} ...><GradeIcon grade={grade}/>children()</a>
}

table classes_for(grade: Grade) -> Literal {
  :no_match     => "badge danger"
  :passed       => "badge success"
  :extra_credit => "badge warning gold"
}

view GradeIcon(grade: Grade) {
  match grade {
    :no_match => <Icon name={icons.x}/>
    :passed => <Icon name={icons.check}/>
    :extra_credit => <Icon name={icons.star}/>
  }
}

// An apprentice in an instructor's table. The address tells namesakes apart.
pub view NameAndAddress(name: Str, email: Str) { {name} <small class="address">{email}</small> }

pub fn size_text(cloth: Cloth) -> Text {
  "{cloth.thread_count()} threads × {cloth.row_count()} rows"
}

pub fn terms_text(terms: Terms) -> Text {
  Terms { shafts, attempts, minutes } = terms
  "{shafts.with_noun("shaft", "shafts")}, {attempts.with_noun("attempt", "attempts")}, {minutes} minutes"
}
