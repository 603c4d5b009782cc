<h1>www/index.html</h1>
