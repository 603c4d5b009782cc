<h1>physics/index.html</h1>
