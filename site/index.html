<!doctype html>
<html lang="en">
<head>
  <meta charset="utf-8">
  <meta name="viewport" content="width=device-width, initial-scale=1">
  <title>Snails in the Mailbox</title>
  <meta name="description" content="A word puzzle. Name the houses so that the mail still arrives after snails have eaten holes in every address.">
  <link rel="icon" href="/icon.svg">
  %SCRIPTS%
  %STYLES%
</head>
<body></body>
</html>
