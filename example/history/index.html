<h1>history/index.html</h1>
