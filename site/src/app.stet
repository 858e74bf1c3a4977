import ./hall { Hall }
import ./top_bar { TopBar }

view Page() {
  <main class="console dark">
    <TopBar/>
    <div class="floor">
      <Hall/>
    </div>
  </main>
}
