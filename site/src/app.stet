import ./buffer_tank { BufferTank }
import ./drive_bank { DriveBank }
import ./hall { Hall }
import ./top_bar { TopBar }

view Page() {
  <main class="console dark">
    <TopBar/>
    <div class="floor">
      <Hall/>
      <DriveBank/>
      <BufferTank/>
    </div>
  </main>
}
