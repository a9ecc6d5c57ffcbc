<!doctype html>
<html lang="en">
<head>
  <meta charset="utf-8">
  <meta name="viewport" content="width=device-width, initial-scale=1">
  <title>Colleges Within Your Rank</title>
  <meta name="description" content="Sorts made-up college programs into likely, borderline and distant from past closing ranks, and checks the order of a preference list.">
  %SCRIPTS%
  %STYLES%
</head>
<body></body>
</html>
