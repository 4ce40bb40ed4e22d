import icons { Icon }
import ./studio
import ./views/checks { Checks }
import ./views/plan { Plan }

view Page() {
  <div class="app dark">
    <header class="top-bar">
      <h1><Icon name={icons.feather}/>"Backpiece Designer"</h1>
    </header>
    <main class="workbench">
      <section class="stage"><Plan review={studio.review}/></section>
      <Checks review={studio.review}/>
    </main>
  </div>
}
