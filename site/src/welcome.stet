// What a visitor sees.
import ../../share/cloth { Cloth }
import ./sign_in { SignInForm }
import ./swatch { Swatch }

const diamonds = Cloth.drawn([
  "##..###..#",
  ".##..#..##",
  "..##...##.",
  "#..##.##..",
  "##..###..#",
  ".##..#..##",
  "##..###..#",
  "#..##.##..",
  "..##...##.",
  ".##..#..##",
])

pub view Welcome() {
  <main class="welcome">
    <div class="bolt"><Swatch cloth={diamonds} dye={:indigo} threads={50} rows={60}/></div>
    <div class="stack door">
      <hgroup>
        <h1>"Work Out the Weave"</h1>
        <p>"Start from the cloth, and find a loom setup that weaves it."</p>
      </hgroup>
      <SignInForm/>
    </div>
  </main>
}
