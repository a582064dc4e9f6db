<!doctype html>
<html lang="en">
<head>
  <meta charset="utf-8">
  <meta name="viewport" content="width=device-width, initial-scale=1">
  <title>Mail on the Hook</title>
  <meta name="description" content="A game of timetables, in which rival postmasters hang bags for trains that never stop.">
  %SCRIPTS%
  %STYLES%
</head>
<body></body>
</html>
