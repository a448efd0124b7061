import widgets/dialog
import widgets/tooltips
import ./burrow { Burrow }
import ./kitchen { Kitchen }
import ./leaflets { OpenLeaflet }
import ./pacing { Pacing }
import ./panel { Panel }
import ./session
import ./top_bar { TopBar }

// No screen gives up a save that can't be read without asking the player.
claim before session.replace_unreadable(_) { dialog.confirm returned true }

view Page() {
  <main class="dark">
    <div class="scene">
      <TopBar/>
      <Kitchen game={session.current}/>
      <Burrow game={session.current} has_begun={session.has_begun}/>
    </div>
    <Panel/>
    <Pacing/>
    <OpenLeaflet/>
    <tooltips.Tooltips/>
  </main>
}
