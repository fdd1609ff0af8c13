// How a loom works, for a new apprentice.
import ../../share/cloth { Cloth }
import ../../share/setup { Setup }
import ./chart { Chart, Highlight }
import ./layout { Shell }

const example = Cloth.drawn(["#..#..", ".#..#.", "..#..#", "#..#.."])

// Thread 6 belongs on shaft 3.
const one_thread_out = Setup {
  threading: [some(0), some(1), some(2), some(0), some(1), some(1)],
  lifts: example.columns[..3].list(),
}

view Guide() at "/guide" in Shell {
  <title>"How it works"</title>
  <header>
    <hgroup>
      <h1>"How it works"</h1>
      <p>"You're given the cloth, and you work backward to the loom that weaves it."</p>
    </hgroup>
  </header>
  <div class="lesson">
    <ol class="stack">
      <Step title="Read the pattern">
        "Each column is a lengthwise thread. A dyed square means that it lies on top in that row."
      </Step>
      <Step title="Put each thread on a shaft">
        "A shaft is a frame that lifts all of its threads together. Under each thread, tick one."
      </Step>
      <Step title="Choose the lifts">
        "For each row, tick the shafts that rise. Their threads go on top, and the rest go under."
      </Step>
      <Step title="Clear the marks, and hand it in">
        "Any setup passes if every crossing matches, however you number the shafts. Passing also shows you how your classmates did it."
      </Step>
      <Step title="Try for extra credit">
        "Threads with the same column can share a shaft, and no others can. So the fewest shafts is the number of different columns."
      </Step>
    </ol>
    <figure class="card stack full-bleed dye-indigo">
      <Chart cloth={example} setup={one_thread_out} highlight={Highlight { threads: [5] }}/>
      <figcaption class="muted">
        "Thread 6 is on shaft 2, so two of its crossings are marked. In the pattern, its column is the same as thread 3's, so it belongs on shaft 3."
      </figcaption>
    </figure>
  </div>
  <p class="muted">
    "At the loom you can drag to tick several squares, or move with the arrow keys and tick with Space."
  </p>
  <section>
    <h2>"Test pieces"</h2>
    <p>
      "A test piece shows whether you're ready for a real loom. Its terms give you so many shafts, attempts and minutes, and you only see its pattern once you press Start."
    </p>
    <p>
      "You have one sitting, which ends when your minutes are up or your attempts are used. The clock keeps running if you leave, change device or your instructor closes the test piece. Nothing is handed in for you, and a setup that's refused costs no attempt."
    </p>
    <p>
      "The loom draws your cloth, but gives no hints or marks, and doesn't say whether it matches. Each attempt shows its grade and marks as soon as you hand it in, and the fewest shafts still earns extra credit."
    </p>
    <p>
      "When your instructor releases a test piece, everyone can practice on it with the usual help. Only then do those who passed see their classmates' setups."
    </p>
  </section>
}

view Step(title: Str, children: view()) { <li><h2>{title}</h2><p>children()</p></li> }
