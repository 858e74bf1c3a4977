import widgets/tooltips
import ./buffer_tank { BufferTank }
import ./controls { Controls }
import ./drive_bank { DriveBank }
import ./figures { Figures }
import ./hall { Hall }
import ./load_order { LoadOrder }
import ./top_bar { TopBar }

view Page() {
  <main class="console dark">
    <TopBar/>
    <Figures/>
    <div class="floor">
      <Hall/>
      <DriveBank/>
      <BufferTank/>
    </div>
    <div class="desk">
      <section class="panel papers"><LoadOrder/></section>
      <Controls/>
    </div>
    <tooltips.Tooltips/>
  </main>
}
