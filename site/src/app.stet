import site
import widgets/toasts
import widgets/tooltips
import ./state/layout
import ./views/audience { Audience }
import ./views/help { Help }
import ./views/lean_notice { LeanNotice }
import ./views/masthead { Masthead }
import ./views/path_bar { PathBar }
import ./views/row_table { RowTable }
import ./views/settings { Settings }
import ./views/speed_chart { SpeedChart }
import ./views/stage { Stage }
import ./views/transport { Transport }

const config = site.Config { wasm: ["site/src/rules/comfort"] }

view Page() {
  <div
    class="app dark"
    style.min-height="max(100dvh, {layout.least_height}px)"
    on.keydown={help.run_shortcut(event)}
  >
    <Masthead/>
    <main>
      <PathBar/>
      <Stage/>
      <Transport/>
      // The pictures are pinned only during a press. Above them, this would make them jump at the
      // release, and whenever a setting made it come or go.
      <LeanNotice/>
      <div class="measurements"><SpeedChart/><RowTable/></div>
    </main>
    <aside><Audience/><Settings/></aside>
    <Help/>
    <toasts.ToastList/>
    <tooltips.Tooltips/>
  </div>
}
