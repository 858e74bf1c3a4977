import widgets/tooltips
import ./buffer_tank { BufferTank }
import ./controls { Controls }
import ./drive_bank { DriveBank }
import ./figures { Figures }
import ./hall { Hall }
import ./top_bar { TopBar }

view Page() {
  <main class="console dark">
    <TopBar/>
    <Figures/>
    <div class="floor">
      <Hall/>
      <DriveBank/>
      <BufferTank/>
    </div>
    <div class="desk">
      <Controls/>
    </div>
    <tooltips.Tooltips/>
  </main>
}
