import ../game
import ./letters { letters }

pub view Post() {
  <section class="panel post" aria-label="The post" aria-live="polite">
    <h2 class="eyebrow">"The post"</h2>
    <ul tabindex="0" key={game.house.month}>
      for i, letter in letters(game.house) key i {
        <li class.urgent={letter.is_urgent}><b>"{letter.from}: "</b> {letter.text}</li>
      }
    </ul>
  </section>
}
