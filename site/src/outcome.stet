// How a setup stands against its pattern, in words.
import icons { Icon }
import ../../share/cloth { Cloth }
import ../../share/grading { fewest_shafts, judge }
import ../../share/setup { Setup }
import ./chart { marks }

pub view Outcome(cloth: Cloth, setup: Setup, tells_fewest: Bool = true) {
  live verdict = judge(setup, cloth)
  live loose = setup.loose_threads()
  live differing = marks(setup, cloth).size.with_noun("crossing differs", "crossings differ")
  live shafts = @verdict.shafts.with_noun("shaft", "shafts")

  <div class="outcome {@verdict.grade.name}" class.unfinished={@loose > 0} role="status">
    if @loose > 0 {
      <Icon name={icons.circle_dashed}/>
      <strong>"{@loose.with_noun("thread needs", "threads need")} a shaft"</strong>
      if @loose == cloth.thread_count() {
        <small>"Tick a square under each thread, then choose which shafts rise in each row."</small>
      } else {
        <small>"So far, {@differing}."</small>
      }
    } else {
      match @verdict.grade {
        :no_match => {
          <Icon name={icons.circle_x}/>
          <strong>{@differing}</strong>
          <small>"Each one is marked on the cloth."</small>
        }
        :passed => {
          <Icon name={icons.circle_check}/>
          <strong>"Every crossing matches, on {@shafts}"</strong>
          if tells_fewest {
            <small>"It can be done with {fewest_shafts(cloth)}, for extra credit."</small>
          } else {
            <small>"That's a pass."</small>
          }
        }
        :extra_credit => {
          <Icon name={icons.star}/>
          <strong>"Every crossing matches, on {@shafts}"</strong>
          if tells_fewest {
            <small>"That's the fewest possible, which is worth extra credit."</small>
          } else {
            <small>"That's a pass, with extra credit."</small>
          }
        }
      }
    }
  </div>
}
