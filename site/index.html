<!doctype html>
<html lang="en">
<head>
  <meta charset="utf-8">
  <meta name="viewport" content="width=device-width, initial-scale=1">
  <meta name="description" content="Keep a track meet on schedule in a stadium where every event overlaps.">
  <meta name="theme-color" content="#0d1526">
  <link rel="icon" href="/icon.svg">
  <title>One Field, Every Event</title>
  %SCRIPTS%
  %STYLES%
</head>
<body></body>
</html>
