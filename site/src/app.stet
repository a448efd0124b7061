import widgets/tooltips
import ./burrow { Burrow }
import ./kitchen { Kitchen }
import ./panel { Panel }
import ./session

view Page() {
  <main class="dark">
    <div class="scene">
      <h1>"Who Bells the Cat"</h1>
      <Kitchen game={session.current}/>
      <Burrow game={session.current} has_begun={session.has_begun}/>
    </div>
    <Panel/>
    <tooltips.Tooltips/>
  </main>
}
