// What a newcomer needs to know first. It stands in for the inspector until a box is selected.
pub view Guide() {
  <h2>"How to debug"</h2>
  <ol>
    <li><b>"Press Play."</b> " The lit branch is the one that's running."</li>
    <li><b>"Click a box"</b> " to learn why it ran, or why it didn't."</li>
    <li><b>"Drag boxes"</b> " to rewire them. Priorities go down, and sequences go across."</li>
    <li><b>"Paint the facts"</b> " on the timeline to script a situation."</li>
  </ol>
  <ul aria-label="What a box's outline means">
    <li><i class="lit"></i> "Running now"</li>
    <li><i class="passed"></i> "Passed, or done"</li>
    <li><i class="failed"></i> "Failed on this tick"</li>
    <li><i class="crowded"></i> "Crowded out so far"</li>
    <li><i class="cut-off"></i> "Cut off by an effect"</li>
    <li><i class="unreachable"></i> "Proved unreachable"</li>
  </ul>
}
