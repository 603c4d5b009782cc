<h1>www/physics/open-day.html</h1>
