import ./views/closet { Closet }
import ./views/interview { Interview }
import ./views/shop { Shop }

view Page() {
  <div class="page">
    <header class="masthead">
      <hgroup>
        <h1>"My Size " <em>"Without a Tape"</em></h1>
        <p>"Your clothes have already measured you. Say how they fit, and see what size to buy."</p>
      </hgroup>
    </header>
    <main>
      <div class="about-her">
        <Closet/>
      </div>
      <Shop/>
    </main>
    <footer class="muted">
      "The brands and clothes are made up. Your answers stay in this browser."
    </footer>
    <Interview/>
  </div>
}
