<!doctype html>
<html lang="en">
<head>
  <meta charset="utf-8">
  <meta name="viewport" content="width=device-width, initial-scale=1">
  <meta name="description" content="Nudge a chirping toy, chart the shifts in its rhythm, and find the one nudge that silences it.">
  <title>Hush the Clockwork Cricket</title>
  %SCRIPTS%
  %STYLES%
</head>
<body></body>
</html>
