<!doctype html>
<html lang="en">
<head>
  <meta charset="utf-8">
  <!-- Without minimum-scale, a phone would take sheets that overflow it for a wider window. -->
  <meta name="viewport" content="width=device-width, initial-scale=1, minimum-scale=1">
  <title>One Comma Apart</title>
  <meta name="description" content="Compare two copies of an absurd treaty, and learn which tiny alterations slip past your proofreading.">
  <meta name="theme-color" content="#0f2d29">
  <link rel="icon" href="/icon.svg">
  %SCRIPTS%
  %STYLES%
</head>
<body></body>
</html>
