<!doctype html>
<html lang="en">
<head>
  <meta charset="utf-8">
  <meta name="viewport" content="width=device-width, initial-scale=1">
  <meta name="description" content="Roar and whistle into a waking forest, whose animals shift their calls to be heard around you.">
  <meta name="theme-color" content="#0a1024">
  <title>A Gap in the Dawn</title>
  %SCRIPTS%
  %STYLES%
</head>
<body></body>
</html>
