import ./views/advice { Advice }
import ./views/caption { Caption }
import ./views/stage { Stage }
import ./views/switches { Switches }

view Page() {
  <div class="page">
    <header class="masthead">
      <hgroup>
        <h1>"Plates That Overlap"</h1>
        <p>"Every guest sits inside exactly the dishes they like."</p>
      </hgroup>
    </header>
    <main>
      <section class="spread" aria-label="The picture">
        <Switches/>
        <div class="cloth"><Stage/></div>
        <Caption/>
      </section>
      <aside class="panel"><Advice/></aside>
    </main>
  </div>
}
