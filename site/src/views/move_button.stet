import ../game
import ../rules/house { Move }

// A button for a move. One that would be refused can still be pressed, and then says why.
pub view MoveButton(move: Move, children: view(), ...button) {
  live refusal = game.house.refusal(move)

  <button type="button" aria-disabled={@refusal is not none} on.click={game.play(move)} ...>
    children()
  </button>
}
