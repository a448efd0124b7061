import widgets/tooltips
import ./burrow { Burrow }
import ./kitchen { Kitchen }
import ./leaflets { OpenLeaflet }
import ./panel { Panel }
import ./session
import ./top_bar { TopBar }

view Page() {
  <main class="dark">
    <div class="scene">
      <TopBar/>
      <Kitchen game={session.current}/>
      <Burrow game={session.current} has_begun={session.has_begun}/>
    </div>
    <Panel/>
    <OpenLeaflet/>
    <tooltips.Tooltips/>
  </main>
}
