<!doctype html>
<html lang="en">
<head>
  <meta charset="utf-8">
  <meta name="viewport" content="width=device-width, initial-scale=1">
  <meta name="theme-color" content="#050b0d">
  <meta name="description" content="Check apartment water readings against the main meter, and see which to reread before you leave.">
  <title>Building Water Tally</title>
  %SCRIPTS%
  %STYLES%
</head>
<body></body>
</html>
