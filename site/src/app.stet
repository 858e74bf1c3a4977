import widgets/tooltips
import ./buffer_tank { BufferTank }
import ./drive_bank { DriveBank }
import ./figures { Figures }
import ./hall { Hall }
import ./top_bar { TopBar }

view Page() {
  <main class="console dark">
    <TopBar/>
    <Figures/>
    <div class="floor">
      <Hall/>
      <DriveBank/>
      <BufferTank/>
    </div>
    <tooltips.Tooltips/>
  </main>
}
