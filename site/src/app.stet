import widgets/toasts
import widgets/tooltips
import ./state/editor
import ./views/audience { Audience }
import ./views/masthead { Masthead }
import ./views/points { PathBar }
import ./views/row_table { RowTable }
import ./views/settings { Settings }
import ./views/speed_chart { SpeedChart }
import ./views/stage { Stage }
import ./views/transport { Transport }

view Page() {
  <div class="app dark" on.keydown.escape={editor.cancel_drag()}>
    <Masthead/>
    <main>
      <PathBar/>
      <Stage/>
      <Transport/>
      <div class="measurements"><SpeedChart/><RowTable/></div>
    </main>
    <aside><Audience/><Settings/></aside>
    <toasts.ToastList/>
    <tooltips.Tooltips/>
  </div>
}
