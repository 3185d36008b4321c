// A book's jacket. Its genre sets the colours, and no two in a genre have the same pattern.
import ../rules/slush_pile { Work }

const patterns: List<Text> = [
  "M0 22q7.5-8 15 0t15 0t15 0t15 0v6q-7.5 8-15 0t-15 0t-15 0t-15 0zM0 36q7.5-8 15 0t15 0t15 0t15 0v8H0zM38 9a6 6 0 1 0 0-.1z",
  "M0 44L18 10l11 20l12-28l19 42z",
  "M14 22a16 16 0 1 0 0-.1zM22 22a8 8 0 1 1 0 .1z",
  "M5 44V20a7 7 0 0 1 14 0v24zM23 44V11a7 7 0 0 1 14 0v33zM41 44V20a7 7 0 0 1 14 0v24z",
  "M0 22L10 4l20 36l20-36l10 18l-10 18L30 4L10 40z",
  "M30 44L0 34V22zM30 44L0 6V0h9zM30 44L24 0h12zM30 44L51 0h9v6zM30 44l30-22v12z",
  "M0 44V33h15V22h15V11h15V0h15v44zM6 10a5 5 0 1 0 0-.1z",
]

pub view Cover(work: Work) {
  // Neighbours in the pile share a genre, so they're given different designs.
  live design = slush_pile.works.find(work).map(at => at + 1) else 0

  <span class="cover {work.genre.name}" class.pale={@design % 2 == 1} aria-hidden="true">
    <b>{work.title}</b>
    <svg viewBox="0 0 60 44"><path d={patterns[@design % patterns.size]}/></svg>
    <i>{work.author}</i>
  </span>
}
