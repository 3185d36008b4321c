import widgets/tooltips
import ./views/masthead { Masthead }

view Page() {
  <div class="page">
    <Masthead/>
    <tooltips.Tooltips/>
  </div>
}
