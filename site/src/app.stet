// The page's frame. well.stet has its state, and each panel has a file of its own.
import ./details { Details }
import ./drawings { Drawings }
import ./editor { Editor }
import ./findings { Findings }
import ./inflow_list { InflowList }
import ./station_table { StationTable }
import ./well

view Page() {
  <div class="page">
    <header class="masthead">
      <hgroup>
        <h1>"Well Survey Reader"</h1>
        <p>"See where a well really goes, and which readings to doubt."</p>
      </hgroup>
    </header>
    <main>
      <div class="inputs"><Editor/><InflowList/></div>
      if well.course.stations.is_empty() {
        <div class="empty">
          <h2>"No path yet"</h2>
          <p>"The well is drawn as soon as its first row can be read."</p>
        </div>
      } else {
        <div class="results"><Findings/><Drawings/><StationTable/></div>
        <Details/>
      }
    </main>
  </div>
}
