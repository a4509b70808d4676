.toolbox { display: flex; flex-wrap: wrap; align-items: center; gap: 6px; padding: 6px 12px 0; }
.toolbox > button { padding-inline: 5px 10px; }
.history { display: flex; margin-left: auto; }
