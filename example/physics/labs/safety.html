<h1>physics/labs/safety.html</h1>
