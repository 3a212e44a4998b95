<!doctype html>
<html lang="en">
<head>
  <meta charset="utf-8">
  <meta name="viewport" content="width=device-width, initial-scale=1">
  <title>Is a Leaf Missing</title>
  <meta name="description" content="Check the scans of a manuscript against its catchwords and gatherings.">
  %SCRIPTS%
  %STYLES%
</head>
<body></body>
</html>
