// The page's frame.
import widgets/toasts
import ./answers
import ./drawing/scene { Scene }
import ./steps/wall_step { WallStep }

view Page() {
  <div class="page">
    <header class="masthead">
      <hgroup>
        <h1>"Insulating an Old Wall"</h1>
        <p>
          "Will insulation trap damp in your farmhouse? Describe one wall, and see where the water would go."
        </p>
      </hgroup>
    </header>
    <main>
      <div class="asking">
        <section class="questions"><WallStep/></section>
        <figure><Scene survey={answers.survey}/></figure>
      </div>
    </main>
    <toasts.ToastList/>
  </div>
}
