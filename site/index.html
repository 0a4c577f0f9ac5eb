<!doctype html>
<html lang="en">
<head>
  <meta charset="utf-8">
  <meta name="viewport" content="width=device-width, initial-scale=1">
  <title>All Hatch Together</title>
  <meta name="description" content="A puzzle in an ant mound. Carry larvae and plug tunnels, so that the whole brood hatches on one turn.">
  %SCRIPTS%
  %STYLES%
</head>
<body><div id="cramped"></div></body>
</html>
