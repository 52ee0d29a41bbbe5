// The page's frame. well.stet has its state, and each panel has a file of its own.
import icons { Icon }
import widgets/toasts
import ./details { Details }
import ./download
import ./drawings { Drawings }
import ./editor { Editor }
import ./findings { Findings }
import ./inflow_list { InflowList }
import ./location_panel { LocationPanel }
import ./station_table { StationTable }
import ./toolbar { Toolbar }
import ./well

// The rule about when a file may be saved is on `save`, so there's no other way to save one.
claim never uses Files.download except [download.save]

view Page() {
  <div class="page" on.drop={if event.files.first() is some(file) { toolbar.open_file(file) }}>
    <header class="masthead">
      <hgroup>
        <h1>"Well Survey Reader"</h1>
        <p>"See where a well really goes, and which readings to doubt."</p>
      </hgroup>
      <Toolbar/>
    </header>
    <main>
      <div class="inputs">
        <Editor/><InflowList key={well.opened}/><LocationPanel key={well.opened}/>
      </div>
      if well.course.stations.is_empty() {
        <NoPath/>
      } else {
        <div class="results">
          <Findings/><Drawings key={well.opened}/><Details/><StationTable key={well.opened}/>
        </div>
      }
    </main>
    <toasts.ToastList/>
  </div>
}

view NoPath() {
  <div class="empty">
    <Icon name={icons.clipboard_paste}/>
    <h2>"No path yet"</h2>
    <p>
      "Paste three columns from a spreadsheet or a report into the survey box. The well is drawn as soon as its first row can be read."
    </p>
    <button on.click={toolbar.show_example(:production)}>"Show an example"</button>
  </div>
}
