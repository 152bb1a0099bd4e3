<!doctype html>
<html lang="en">
<head>
  <meta charset="utf-8">
  <meta name="viewport" content="width=device-width, initial-scale=1">
  <title>The Inn of Buckets</title>
  <meta name="description" content="Restore a leaking inn over ten wet years, with buckets, tar and timber.">
  %SCRIPTS%
  %STYLES%
</head>
<body></body>
</html>
